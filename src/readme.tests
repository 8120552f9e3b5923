// The opening in README.md. If this has to change, change it there too.
import ./view { log_of, on_floodplain }

test "the first day on floodplain 1 goes as README.md shows it" {
  var me = on_floodplain(1)
  for (keys, told) in [
    (
      " ",
      "You call, and Amma answers. The reply leads to fruit: 4 S. "
        + "You learn where to cross safely: 17 SE.",
    ),
    ("gf", "You walk for 5 hours. You reach the fruit."),
    ("e", "You feast on the fruit, and feel your crest stretch."),
    ("g1", "You walk for 10 hours. You reach Amma."),
    ("f", "Amma will walk with you for four days, or one introduction."),
  ] {
    expect log_of(me.type_keys(keys)).ends_with(told)
  }

  expect me.game().hour < 24 and me.game().voice() == 0
  expect me.game().voice_after_eating(:fruit) == 1
}
