fn approved(cap: Amount) -> Approval {
  var approval = Approval.new(Tolerance { percent: 10 })
  approval.approve(cap)
  approval
}

test "nothing is charged without an approval" {
  var approval = Approval.new(Tolerance { percent: 10 })
  expect approval.charge(50, :tolerance) == 50
  expect approval.charged == 0
}

test "charges stop at the cap, and then at the tolerance" {
  var approval = approved(100)
  expect approval.charge(120, :cap) == 20
  expect approval.charge(20, :tolerance) == 10
  expect approval.charged == 110
}

test "a withdrawal keeps what was charged, and allows no more" {
  var approval = approved(100)
  expect approval.charge(40, :cap) == 0
  approval.withdraw()
  expect approval.charge(0.01, :tolerance) == 0.01
  expect approval.charged == 40
}

test "approving again replaces the cap, and doesn't add to it" {
  var approval = approved(100)
  expect approval.charge(80, :cap) == 0
  approval.approve(100)
  expect approval.room(:cap) == 20
  approval.approve(50)
  expect approval.room(:tolerance) == 0
  expect approval.charged == 80
}
