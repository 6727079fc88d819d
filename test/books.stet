// Converts long books, as a publisher's program would. javascript.sh runs this too.
import ruby
import ./timing { check }

fn rewrite(line: Str, notation: ruby.Notation) {
  book = line.repeat(50_000)
  check(line.trim(), () => ruby.write(ruby.parse(book, notation), notation) == book, limit: 10s)
}

fn main() {
  for line_break in ["\n", ""] {
    rewrite("吾輩《わがはい》は｜黒い猫《くろいねこ》である。{line_break}", ruby.aozora)
    rewrite("吾輩《わがはい》は猫《ねこ》である。{line_break}", ruby.aozora)
    rewrite("彼は｜《スキル》で猫｜(オス)を見《み》た。{line_break}", ruby.web_novel)
  }
}
