const flag = FlagTerms { id: 1, editions: ["bad", "worse"], is_withdrawn: false }

fn sighted(pairs: [(Text, Fate)]) -> List<Sighting> {
  pairs.map(((edition, fate)) => Sighting { edition, fate })
}

test "an image stands with a flag as its worst file does" {
  exposed = judge([flag], sighted([("bad", :replaced), ("worse", :visible)]))
  expect not exposed.cleared and exposed.flags == [Standing { flag: 1, status: :visible }]

  buried = judge([flag], sighted([("bad", :replaced), ("bad", :buried), ("good", :visible)]))
  expect buried.cleared and buried.flags == [Standing { flag: 1, status: :buried }]
}

test "withdrawing a flag doesn't lift another on the same edition" {
  withdrawn = FlagTerms { ..flag, id: 2, is_withdrawn: true }
  expect judge([withdrawn], sighted([("bad", :visible)])) == Clearance { cleared: true, flags: [] }
  expect not judge([withdrawn, flag], sighted([("bad", :visible)])).cleared
}
