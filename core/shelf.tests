type Few = Int where 0 <= it < 3
type Step = publish(Few, Bool) | offer_again | take_offered | base(Few)

// A version is the number of the step that published it.
test "the display and the workers get what plain maps would give them" (steps: List<Step>) {
  var shelf = Shelf<Int>.new(3), offered = Map<Int, Int>(), bases = Map<Int, Int>()
  var latest = Map<Int, Int>()
  for number, step in steps {
    match step {
      :publish(tile, is_base) => {
        var version = number, replaced = List<Int>()
        shelf.publish(tile, edit version, is_base, edit replaced)

        // What it no longer needs comes back, for the caller to free.
        expect version == (offered.get(tile) else number)
        expect replaced.size <= 1
          and replaced.first() == if is_base { bases.get(tile) } else { none }
        offered[tile] = number
        latest[tile] = number
        if is_base { bases[tile] = number }
      }
      :offer_again => {
        shelf.offer_again()
        for tile in 0..3 {
          if bases.get(tile) is some(base) and latest.get(tile) == base { offered[tile] = base }
        }
      }
      :take_offered => expect shelf.take_offered() == replace(edit offered, Map()).values()
      :base(tile) => expect shelf.base(tile) == bases.get(tile)
    }
  }
}
