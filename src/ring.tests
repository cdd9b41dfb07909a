import ./events { Entry }
import ./pins { Pin }

fn event(number: Number, spare: SlotIndex) -> Record? {
  :event(Position { newest: number, overwritten: 0, spare }, [])
}

fn end(newest: Number, spare: SlotIndex) -> Record? {
  :end(Position { newest, overwritten: 0, spare })
}

const blank: Record? = :blank(start)

fn pinned(first: Number, last: Number) -> Pins {
  var all = Pins()
  all.add(Pin { name: "inquiry", stretch: Stretch { first, last } }) catch e { panic("{e}") }
  all
}

fn recovered(records: [Record?], all: Pins = Pins()) -> (Ring, Ending) {
  var survey = Survey()
  for record in records { survey.add(record) }
  recover(survey, all, History())
}

fn after_appends(take ring: Ring, count: Int) -> List<Number> {
  for _ in 0..count { _ = ring.advance() }
  ring.numbers()
}

test "a ring fills up, and then keeps its newest events" {
  (ring, ending) = recovered([end(0, 0), blank, blank, blank])
  expect ending == :marked
  expect after_appends(ring, 0) == []
  expect after_appends(ring, 3) == [1, 2, 3]
  expect after_appends(ring, 4) == [2, 3, 4]
  expect after_appends(ring, 9) == [7, 8, 9]
}

test "the write that wraps around is found at each of its stages" {
  (first_slot, second_slot, numbers, expected) = each<(Record?, Record?, List<Number>, Ending)>(
    (end(4, 0), event(2, 2), [2, 3, 4], :marked),
    (none, event(2, 2), [2, 3, 4], :torn),
    (event(5, 1), event(2, 2), [3, 4, 5], :unconfirmed),
    (event(5, 1), none, [3, 4, 5], :torn),
    (event(5, 1), end(5, 1), [3, 4, 5], :marked),
  )
  (ring, ending) = recovered([first_slot, second_slot, event(3, 3), event(4, 0)])
  expect ring.numbers() == numbers and ending == expected
  expect not ring.slots.has(:damaged)
}

test "a torn first write leaves an empty ring" {
  (ring, ending) = recovered([none, blank])
  expect ring.position == start and ending == :torn and after_appends(ring, 1) == [1]
}

test "writing steps around pinned events" {
  (ring, _) = recovered([event(1, 1), event(2, 2), event(3, 3), end(3, 3)], pinned(2, 2))
  expect after_appends(ring, 1) == [2, 3, 4]
  expect after_appends(ring, 10) == [2, 12, 13]
}

test "a released event is the first to go, wherever it is" {
  (ring, _) = recovered([end(9, 0), event(8, 3), event(2, 1), event(9, 0)])
  expect after_appends(ring, 1) == [8, 9, 10]
}

test "one event that isn't pinned is enough, and none is a refusal" {
  records = [event(1, 1), event(2, 2), end(2, 2)]
  expect after_appends(recovered(records, pinned(1, 1)).0, 5) == [1, 7]
  expect after_appends(recovered(records, pinned(1, 2)).0, 1) fails Refusal.full
}

test "a number isn't given out again when its event is damaged" {
  expect after_appends(recovered([event(1, 1), none, end(2, 2)]).0, 1) == [1, 3]
  expect recovered([event(1, 1), none, none]).0.position.newest == 2
  expect recovered([event(1, 1), none, none], pinned(5, 5)).0.position.newest == 5
}

test "a blank that replaced the newest event keeps its number" {
  cleared: Record? = :blank(Position { newest: 2, overwritten: 0, spare: 2 })
  (spare, expected) = each<(Record?, Ending)>((end(2, 2), :marked), (none, :torn), (blank, :torn))
  (ring, ending) = recovered([event(1, 1), cleared, spare])
  expect ending == expected and after_appends(ring, 1) == [1, 3]
}

test "numbers run out and don't wrap around" {
  (ring, _) = recovered([event(max_number - 1, 1), end(max_number - 1, 1)])
  expect after_appends(ring, 1) == [max_number]
  expect after_appends(ring, 2) fails Refusal.out_of_numbers
}

test "a spare that's outside the ring, pinned or the newest event is refused" {
  expect recovered([event(1, 2), blank]) fails Inconsistent {}
  expect recovered([event(1, 1), event(2, 0)], pinned(1, 1)) fails Inconsistent {}
  expect recovered([event(1, 0), blank]) fails Inconsistent {}
}

type SmallNumber = Int where 1 <= it <= 12

test "gaps has just the numbers that are missing" (
  held: [SmallNumber],
  a: SmallNumber,
  b: SmallNumber,
) {
  stretch = Stretch { first: min(a, b), last: max(a, b) }
  missing = gaps(held.map(number => Number(number)).sorted(), stretch)
  for number in 0..=13 {
    is_missing = stretch.has(number) and not held.any(other => other == number)
    expect missing.count(gap => gap.has(number)) == Int(is_missing)
  }
}

test "an event that's lost is listed once, however many pins it has" {
  var all = pinned(1, 3)
  all.add(Pin { name: "other", stretch: Stretch { first: 2, last: 2 } })
  (ring, _) = recovered([event(1, 1), none, event(3, 3), none, none, end(5, 5)], all)
  expect ring.lost().map(stretch => "{stretch}") == ["2", "4-5"]
}

test "an event that has been given up doesn't stand in for a lost opening event" {
  var all = Pins()
  all.add(Pin {
    name: "a",
    stretch: Stretch { first: 3, last: 3 },
    opening: openings.summary(1, [2]),
  })

  var survey = Survey()
  for record in [event(1, 1), none, event(3, 3), event(4, 0)] { survey.add(record) }
  history = History.of([Entry { number: 1, payload: "noon signal S1 green".bytes }])

  (ring, _) = recover(survey, all, history)
  expect ring.openings.broken == ["a"] and not ring.protects(1)
}
