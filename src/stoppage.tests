// Each word is a look, with a letter for each stopped process and a digit for which stop it's in.
// The result has a ! for each look after which part of the script counts as stopped.
fn verdicts(looks: Str) -> Text {
  var stoppage = Stoppage.clear, earlier = Set<Stop>(), marks = ""
  for look in looks.words() {
    latest = Set.of(look.trim_prefix("-").bytes.chunks(2).map(pair => {
      Stop { pid: Int(pair[0]), start_time: 0, switches: Int(pair[1]) }
    }))

    stoppage = after(stoppage, compare(earlier, latest))
    marks += if stoppage is :clear { "." } else { "!" }
    earlier = latest
  }

  marks
}

test "a stop counts from its second look, and can come again once it's over" {
  expect verdicts("- a1 a1 a1 - - a2 a2") == "..!!!..!"
}

test "brief stops don't add up to a long one" { expect verdicts("a1 a2 a3 b1 a4b2 c1") == "......" }

test "stops that overlap are one stoppage, even if a look misses both" {
  expect verdicts("a1 a1 b1 c1 d1 d1 - e1 e1") == ".!!!!!!!!"
}

test "a process that keeps stopping briefly doesn't prolong a stoppage" {
  expect verdicts("a1b1 a1b2 b3 b4") == ".!!."
  expect verdicts("a1 a1 - b1 - b2") == ".!!!.."
}
