type Entrants = Int where 1 <= it <= 9

test "the least key agrees with a plain list" (size: Entrants, changes: List<(u8, u8)>) {
  var tournament = Tournament<u8>.new(size, 100), keys = List.filled(size, u8(100))
  for (pick, key) in changes {
    tournament.set(Int(pick) % size, key)
    keys[Int(pick) % size] = key
    least = tournament.least()
    expect least.key == keys.min() and keys[least.index] == least.key
    expect keys == List.filled_by(size, index => tournament.key(index))
  }
}
