fn kinds(text: Str) -> List<Kind> { split(text).map(token => token.kind) }

fn pieces(text: Str) -> Text { split(text).map(token => token.span.of(text)).join("|") }

test pieces {
  ""                    => ""
  "2xy+ 3.25"           => "2|x|y|+|3.25"
  ".5 5. 1.2.3"         => ".5|5.|1.2|.3"
  "2pir**2"             => "2|pi|r|**|2"
  "x⁻¹²y³"              => "x|⁻¹²|y|³"
  "x\u{a0}−\u{200b}\t1" => "x|−|1"
}

test kinds {
  "azAZ"    => [:letter(0), :letter(25), :letter(26), :letter(51)]
  "pi Pi π" => [:letter(pi), :letter(pi), :letter(pi)]
  "-−–"     => [:minus, :minus, :minus]
  "*×·⋅"    => [:times, :times, :times, :times]
  "+/÷^**"  => [:plus, :divide, :divide, :caret, :caret]
  "⁻¹² ⁹⁰"  => [:superscript(-12), :superscript(90)]
  "([\{"    => [:open(:round), :open(:square), :open(:curly)]
  ")]}"     => [:close(:round), :close(:square), :close(:curly)]
}

test "a function is never read as a product of letters" {
  expect split(each("sqrt(x)", "2xsinx", "Log(x)", "ln x", "√x")) fails :function
}

test "other symbols are refused" {
  expect split(each("x!", "|x|", "0,5", "x.y", "x⁻", "½", "é", "x\u{1b}")) fails :unknown_symbol
  expect split("y = x") fails :equation
  expect split("x" + "⁹".repeat(19)) fails :huge_exponent
}
