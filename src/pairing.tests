import ./candidates { index_by_line }
import ./diagnostic { Columns }
import ./helpers { reported, wanted }
import ./sieve { sieves_for }

test "a vague marker gives way to a precise one" {
  partners = pair(
    [wanted(1, "un"), wanted(1, "unused")],
    [reported(1, "unused"), reported(1, "unknown")],
    :satisfied,
  )
  expect partners == [some(1), some(0)]
}

test "making room can move a whole chain of pairs" {
  expectations = [wanted(1, "a"), wanted(1, "b"), wanted(1, "c"), wanted(1, "d")]
  diagnostics = [reported(1, "ad"), reported(1, "ab"), reported(1, "bc"), reported(1, "c")]
  expect pair(expectations, diagnostics, :satisfied) == [some(1), some(2), some(3), some(0)]
}

test "nothing is used twice" {
  expect pair([wanted(1, "a"), wanted(1, "a")], [reported(1, "a")], :satisfied) == [some(0), none]
  expect pair([wanted(1, "a")], [reported(1, "a"), reported(1, "a")], :satisfied) == [some(0)]
}

test "the line, the severity, the fragment and any columns all have to agree" {
  columns = Columns { start: 2, end: 4 }
  right = reported(1, "an unused name", columns)
  expect pair([wanted(1, "unused", each(none, some(columns)))], [right], :satisfied) == [some(0)]

  wrong = each(
    Diagnostic { ..right, line: 2 },
    Diagnostic { ..right, severity: :warning },
    Diagnostic { ..right, message: "an Unused name" },
    Diagnostic { ..right, columns: Columns { start: 2, end: 3 } },
    Diagnostic { ..right, columns: none },
  )

  expect pair([wanted(1, "unused", columns)], [wrong], :satisfied) == [none]
}

// The most pairs that can be made, found by trying every way. Bit i of a diagnostic's mask says
// whether it fits expectation i.
fn most_pairs(masks: [Int], used: Int) -> Int {
  mask = masks.first() else return 0
  var most = most_pairs(masks[1..], used)
  for bit in [1, 2, 4, 8] {
    if (mask & bit) != 0 and (used & bit) == 0 {
      most = max(most, 1 + most_pairs(masks[1..], used | bit))
    }
  }

  most
}

test "every way that four diagnostics can fit four markers is paired as well as it can be" {
  names = ["a", "b", "c", "d"]
  expectations = names.map(name => wanted(1, name))
  by_mask = List.filled_by(16, mask => {
    var message = ""
    for bit, name in names {
      if ((mask >> bit) & 1) == 1 { message.add(name) }
    }

    reported(1, message)
  })

  for world in 0..1 << 16 {
    masks = [world & 15, (world >> 4) & 15, (world >> 8) & 15, world >> 12]
    partners = pair(expectations, masks.map(mask => by_mask[mask]), :satisfied)
    taken = partners.filter_map(partner => partner)
    expect taken.size == most_pairs(masks, 0) and Set.of(taken).size == taken.size
    for bit, partner in partners {
      if partner is some(at) { expect ((masks[at] >> bit) & 1) == 1 }
    }
  }
}

test "a line that's crowded enough for a sieve is paired as any other is" {
  var expectations: List<Expectation> = [wanted(1, ""), wanted(1, "<0>")]
  var diagnostics: List<Diagnostic> = [reported(1, "<0>"), reported(1, "b")]
  var partners: List<Size?> = [1, 0]
  for at in 0..400 {
    expectations += [wanted(2, "<{at}>"), wanted(2, "<{at}> unused")]
    diagnostics += [reported(2, "<{at}> unused"), reported(2, "<{at}> unknown")]
    partners += [some(2 * at + 3), some(2 * at + 2)]
  }

  demands = expectations.map(each => Fit.satisfied.demand_of(each))
  expect sieves_for(demands, diagnostics, index_by_line(diagnostics)).keys() == [2]
  expect pair(expectations, diagnostics, :satisfied) == partners

  // A rewording needn't have its fragment, so it mustn't be sifted out.
  stale = expectations.map(each => wanted(each.line, "old {each.fragment}"))
  for at, partner in pair(stale, diagnostics, :reworded) { expect partner == at }
}
