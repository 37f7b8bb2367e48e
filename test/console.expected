50645512 received, 42773435 replaced, Tally { sends: 100000031, receives: 57480969, handed_over: 7925473, blocked: 4182377, slept: 11064324, timed_out: 4761269, checksum: -8095795979159707781 }
293559 deliveries, 252848 replacements, 99393 waits, 32997 refused, 9129 ticks, checksum 4380299628027230470
52215101 received, 14157335 replaced, Tally { sends: 100000031, receives: 57167469, handed_over: 4334021, blocked: 3114525, slept: 4420674, timed_out: 96428, checksum: 9021858595752688361 }
305686 deliveries, 83444 replacements, 214831 waits, 71143 refused, 1215015 ticks, checksum -716238626400459541
