import ./samples { sample_plan, sown }

test "a layout with equal shares is accepted as it was sown" {
  plots = sown(each("ABC ABC", "AAB BCC", "CBA BAC"))
  expect accept(sample_plan(), plots).plots == plots
}

test "a layout is refused if any variety has more or fewer plots than the others" {
  expect accept(sample_plan(), sown("AAA BBC")) fails Flaw.unequal_share(0, 3)
  expect accept(sample_plan(), sown("AAB CCC")) fails Flaw.unequal_share(1, 1)
  expect accept(sample_plan(), sown("BBB CCC")) fails Flaw.unequal_share(0, 0)
}

test "a layout has to fill the field, with the trial's own varieties" {
  expect accept(sample_plan(), sown(each("", "ABC", "ABC ABC ABC"))) fails Flaw.wrong_size
  expect accept(sample_plan(), sown("ABD ABD")) fails Flaw.unknown_variety
}
