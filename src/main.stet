// artwork --server URL --decoder PROGRAM [options]
//
// Reads row layouts and remote control presses, and writes what the television should paint.
import cli
import client
import io
import settings
import web
import ./artwork { Count, Dimensions, Format, Shape }
import ./budget { Budget }
import ./fatal { Fatal }
import ./runner { Setup }
import ./server { Server }
import ./shutdown
import ./worker { Worker }

// Fetches artwork where a television's viewer is heading.
data Options {
  server: cli.Setting,  // has each title's pictures, at URL/small/TITLE and URL/sharp/TITLE
  decoder: cli.Setting,  // the helper that turns files into pixels
  columns: Count = 6,  // how many plain tiles fit across the screen
  rows: Count = 3,  // how many plain rows fit on the screen
  small: Dimensions = Dimensions { width: 80, height: 45 },  // a plain small picture's pixels
  sharp: Dimensions = Dimensions { width: 320, height: 180 },  // a plain sharp picture's pixels
  shapes: List<Shape>,  // another shape for rows, as NAME:COLUMNS:HEIGHT:SMALL:SHARP
  budget: Size = 16 << 20,  // the most memory that artwork may take
  max_file: u32 = 512 << 10,  // the largest file to download
  downloads: Count = 4,  // how many downloads may run at once
  timeout: Timeout = 10s,  // the time limit for a download, and for decoding one
}

Options is cli.Cli {
  server as "--server URL"
  decoder as "--decoder PROGRAM"
  small as "--small WxH"
  sharp as "--sharp WxH"
  shapes as "--shape SHAPE"
  budget as "--budget BYTES"
  max_file as "--max-file BYTES"
  timeout as "--timeout DURATION"
}

type Timeout = Duration where it > 0s

fn bad_option(message: LogLine) -> Fatal { Fatal { exit_code: 2, message } }

fn all_shapes(options: Options) -> List<Shape> {
  format = Format { name: none, small: options.small, sharp: options.sharp }
  var shapes: List<Shape> = [Shape { columns: options.columns, height: 1, format }]
  for shape in options.shapes {
    if shape.height > options.rows { fail bad_option("--shape {shape} is taller than --rows") }
    if shapes.any(other => other.format.name == shape.format.name) {
      fail bad_option("--shape {shape} repeats a name")
    }

    shapes.push(shape)
  }

  shapes
}

fn run(options: Options) -> u8 {
  url = settings.parse_url(options.server.setting()) else fail bad_option("--server isn't a URL")
  site = web.site(url) catch e { fail bad_option("--server: {e}") }
  limits = Budget {
    total: options.budget,
    rows: options.rows,
    shapes: all_shapes(options),
    lanes: options.downloads,
    max_file: options.max_file,
  }

  worker = Worker.new(limits)
    else fail bad_option("with these options, --budget has to be at least {limits.minimum()}")

  server = Server {
    client: web.Client { site },
    max_file: limits.max_file,
    time_limit: options.timeout,
  }

  setup = Setup { server, decoder: options.decoder, decode_limit: options.timeout }

  // The runner logs each failure with its title, so the client needn't.
  with Http = client.new_pool(quiet: true) {
    if runner.run(worker, setup) { 0 } else { 1 }
  }
}

fn main() -> u8 {
  options = cli.read<Options>("artwork") catch e { return cli.report(e) }
  shutdown.until_signal(() => {
    run(options) catch fatal { io.report(fatal.exit_code, "artwork: {fatal.message}") }
  })
}
