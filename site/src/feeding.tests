fn is_hollow(specks: Int) -> Bool { Starvation { places: [0], specks, tick: 0 }.is_hollow() }

// A square millimeter is 7,680 specks.
test is_hollow {
  0    => false
  3839 => false
  3840 => true
  7680 => true
}
