// The artwork server, which has each title's pictures at /small/TITLE and /sharp/TITLE.
import error
import web
import ./abandon { Progress }
import ./artwork { File }

pub data Server { client: web.Client, max_file: u32, time_limit: Duration }

// `on_progress` can't wait, since that would count against the server's time limit.
pub fn Server.download(self, file: File, on_progress: nonblocking fn(Progress)) -> List<u8> {
  claim if succeeds { result.size <= @max_file }

  @read_file(file, on_progress) catch web.SendResult(result) {
    fail error.other("{result.describe()}")
  }
}

fn Server.read_file(self, file: File, on_progress: nonblocking fn(Progress)) -> List<u8> {
  claim if succeeds { result.size <= @max_file }

  request = web.Request { max_body: @max_file, timeout: @time_limit }
  var call = @client.open("/{file.quality.name}/{file.title}", request, @time_limit)
  size = call.response.content_length().map(length => @checked_size(length))

  // A list that grew by doubling could take more than the lane's share of the budget.
  var contents = List<u8>(), piece = List<u8>()
  contents.reserve(size else @max_file)
  while call.next(edit piece) {
    received = @checked_size(contents.size + piece.size)
    contents.extend(piece)
    on_progress(Progress { received, size })
  }

  contents
}

fn Server.checked_size(self, bytes: Int) -> u32 {
  if not (0 <= bytes <= @max_file) { fail error.other("it's over {@max_file} bytes") }

  u32(bytes)
}
