test unquote {
  `"ramp"`                => "ramp"
  `" yes "`               => " yes "
  `""`                    => ""
  `""""`                  => `"`
  `"32"""`                => `32"`
  `"""Karibu"""`          => `"Karibu"`
  `"St Mary's ""Annex"""` => `St Mary's "Annex"`
  `"Mũrang'a ""ũ"""`      => `Mũrang'a "ũ"`
  ""                      => none
  `"`                     => none
  `"""`                   => none
  `32"`                   => none
  `"32""`                 => none
  `"broken`               => none
  `a""b`                  => none
  ` "ramp"`               => none
  `"ramp" `               => none
  `"Exit" or "Toka"`      => none
  "“ramp”"                => none
}

test "any cell comes back as it was typed" (between_quotes: List<Text>) {
  typed = between_quotes.join(`"`)
  expect unquote(`"` + typed.replace(`"`, `""`) + `"`) == typed
}
