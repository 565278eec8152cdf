import ./helpers { sharp_file, small_file }

fn art() -> Server {
  client = web.Client { site: web.site("https://art.example/v1") }
  Server { client, max_file: 8, time_limit: 1s }
}

test "a picture is downloaded from its own address, with its progress" {
  var http = web.FakeHttp { replies: [web.reply(200, "12345678")] }, received = u32(0)
  with Http = edit http {
    contents = art().download(sharp_file("ac/dc?"), progress => { received = progress.received })
    expect contents == "12345678".bytes and received == 8
  }

  expect http.sent[0].url == "https://art.example/v1/sharp/ac%2Fdc%3F"
}

test "a file that's missing or too large is a failure" {
  var http = web.FakeHttp { replies: [each(web.reply(404), web.reply(200, "123456789"))] }
  with Http = edit http {
    expect art().download(small_file("a"), _ => {}) fails
  }
}
