import ./damage { Problem }
import ./support/by_hand { small_car, tree_of, with_word }

fn problem_in(bytes: [u8]) -> Problem? {
  _ = check(bytes) catch damage { return damage.problem }
  none
}

test "the blocks of a sound tree are found, whatever follows it" {
  expect check(small_car() + [0xff, 0xff]) == Layout {
    size: 134,
    reservations: Block { start: 40, size: 16 },
    structure: Block { start: 56, size: 64 },
    names: Block { start: 120, size: 14 },
  }
}

test "a tree that's cut short anywhere is refused" {
  car = small_car()
  for size in 0..car.size {
    expect problem_in(car[..size]) == if size < 4 { :not_a_tree } else { :truncated }
  }
}

fn problem_with_word(at: Size, word: u32) -> Problem? {
  problem_in(with_word(small_car(), at, word))
}

test problem_with_word {
  0, 0xedfe_0dd0   => :not_a_tree
  4, 133           => :bad_layout
  4, 0             => :bad_layout
  8, 58            => :bad_layout
  8, 52            => :bad_layout
  8, 0xffff_fffc   => :bad_layout
  12, 116          => :bad_layout
  12, 20           => :bad_layout
  16, 44           => :bad_layout
  16, 32           => :bad_layout
  20, 16           => :unknown_version
  20, 18           => none
  24, 18           => :unknown_version
  32, 13           => :bad_name
  36, 60           => :bad_token
  40, 1            => :bad_layout
  68, 0xffff_ffff  => :bad_token
  72, 14           => :bad_name
  84, 0x732f_6174  => :bad_name
  84, 0x73ff_6174  => :bad_name
  120, 0xff00_0000 => :bad_name
}

fn problem_in_tokens(tokens: List<u32>) -> Problem? { problem_in(tree_of(tokens, "a\0")) }

test problem_in_tokens {
  [1, 0, 2, 9]                             => none
  [4, 1, 0, 4, 3, 0, 0, 4, 2, 4, 9]        => none
  [9]                                      => :bad_token
  [1, 0, 9]                                => :bad_token
  [1, 0, 2, 2, 9]                          => :bad_token
  [1, 0, 2, 1, 0, 2, 9]                    => :bad_token
  [1, 0, 5, 2, 9]                          => :bad_token
  [3, 0, 0, 1, 0, 2, 9]                    => :bad_token
  [1, 0, 1, 0x6100_0000, 2, 3, 0, 0, 2, 9] => :bad_token
  [1, 0x6100_0000, 2, 9]                   => :bad_name
  [1, 0, 1, 0, 2, 2, 9]                    => :bad_name
}

test "damage says what's wrong and where" {
  expect check(with_word(small_car(), 72, 14)) fails Damage { problem: :bad_name, at: 64 }
  expect "{Damage { problem: :truncated, at: 9 }}" == "it's cut short (at byte 9)"
}
