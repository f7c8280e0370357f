import ./samples { file_with }

// What's performed, given an outcome for each test. It stops when those run out.
fn run(body: Str, outcomes: Str) -> Text {
  flow = Flow.of(file_with(body).functions[0].body)
  var at = flow.entry, steps = List<Text>(), used = 0
  loop {
    node = flow.nodes[flow.landing(at)]
    steps.push((node.step?.tokens else panic("a landing performs something")).replace(" ", ""))
    match node.next {
      [only] => at = only
      [if_true, if_false] if used < outcomes.size => {
        at = if outcomes[used] == 'T' { if_true } else { if_false }
        used += 1
      }
      else => return steps.join(" ")
    }
  }
}

test run {
  `L: i++; if a { goto L }; j++`, "TF"               => "i++ a i++ a j++ return"
  `if i++; a && !b || c { j++ } else { k++ }`, "TTF" => "i++ a b c k++ return"
  `if a && !b || c { j++ } else { k++ }`, "TF"       => "a b j++ return"
  `if i >= n { j++ }`, "F"                           => "i<n j++ return"
  `for i = 0; a; i++ { if b { continue }; break }`, "TTTF" => "i=0 a b i++ a b return"
  `L: for range n { for { continue L } }`, "TF"      => "forrangen forrangen forrangen return"
  `switch i { default: j++; fallthrough; case k, m: k++ }`, "FF" => "switchi casek casem j++ k++ return"
  `for { switch { case a: break }; panic(1) }`, "T"  => "switch casea panic(1)"
  `for range iterator { i++; break }; j++`, "T"      => "forrangeiterator forrangeiterator i++initerator1 j++ return"
  `i++; for range iterator { }`, "F"                 => "i++ forrangeiterator forrangeiterator return"
  `select {}`, ""                                    => "select stuck"
  `i++; L: goto M; M: goto L`, ""                    => "i++ stuck"
}
