// Recordings for the other tests.
import ./recording { Recording }

pub fn sample(
  name: Str,
  room: Str,
  wearer: Str,
  lighting: Str = "bright",
  motion: Str = "slow",
) -> Recording {
  Recording { name, ties: [:room(room), :wearer(wearer), :original(name)], lighting, motion }
}
