import ./samples { sample_terms }

test "a delivery starts exactly at the giver's minimum" {
  expect sample_terms.movement(1699.99) == 0
  expect sample_terms.movement(1700) == 300
}

test "a return starts exactly at the holder's minimum, even if it's then rounded below it" {
  expect sample_terms.movement(1330.01) == 0
  expect sample_terms.movement(1330) == -100
}

test "a return that rounds up stops at what's held" {
  terms = Terms { ..sample_terms, returns: sample_terms.deliveries }
  expect terms.movement(1050) == -400
  expect terms.movement(each(1049.99, 1000, -max_amount)) == -450
}

test "a last balance below the minimum stays" {
  expect Terms { ..sample_terms, held: 119.99 }.movement(0) == 0
}

test "what's awaited counts toward both minimums, as what's held does" {
  terms = Terms { ..sample_terms, awaited: 600 }
  expect terms.movement(2299.99) == 0 and terms.movement(2300) == 300
  expect terms.movement(1930.01) == 0 and terms.movement(1930) == -100
}

test "what's awaited is never returned" {
  terms = Terms { ..sample_terms, awaited: 600 }
  expect terms.movement(each(1600, 1550, -max_amount)) == -450
  expect Terms { ..terms, held: 0.01 }.movement(0) == -0.01
  expect Terms { ..terms, held: 0 }.movement(0) == 0
}

test "the declared order decides whether the threshold absorbs an independent amount" {
  absorbed = Terms { ..sample_terms, independent_amount: 300 }
  on_top = Terms { ..absorbed, order: :threshold_first }
  expect absorbed.required(600) == 0 and on_top.required(600) == 300
  expect absorbed.required(800) == 100 and on_top.required(800) == 300
  expect absorbed.required(1200) == 500 and on_top.required(1200) == 500
}

test "the holder's own independent amount can't make the requirement negative" {
  terms = Terms { ..sample_terms, independent_amount: -300 }
  expect terms.required(1200) == 0
  expect terms.required(1400) == 100
}

test "under an unlimited threshold, only an independent amount that comes after it is owed" {
  terms = Terms { ..sample_terms, threshold: :unlimited, independent_amount: 300 }
  expect terms.required(max_amount) == 0
  expect Terms { ..terms, order: :threshold_first }.required(max_amount) == 300
}
