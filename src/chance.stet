// Random choices, for whatever is being dealt.
import random { Rng }

pub fn pick<T: Copy>(edit rng: Rng, choices: [T]) -> T {
  claim any choice in choices { identical(choice, result) }

  rng.choice(choices) else panic("there's always a choice")
}
