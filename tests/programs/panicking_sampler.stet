// For test/panic.sh. One of three workers panics in its sampler, and nobody stops the others.
import cores
import previews { Options, Row }
import shading { Rgb }

locked port Preview = previews.Scheduler<Int>

fn sample(_scene: Int, row: Row, edit _colors: [Rgb]) {
  if row.x(0) == 32 and row.y == 40 and row.sample == 3 { panic("a bug in the sampler") }
}

fn main() {
  with Preview = previews.new(Options { width: 128, height: 128 }, 0) {
    cores.each(3, _ => previews.work(Preview, sample))
  }
}
