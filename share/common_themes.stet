// Themes to suggest, so that lists and tags tend to use the same words.

pub const often_avoided: List<Text> = [
  "major character death", "graphic violence", "non-con", "self-harm", "animal harm", "infidelity",
  "pregnancy", "terminal illness", "addiction", "body horror", "explicit sex", "real people",
]

pub const tropes: List<Text> = [
  "amnesia", "angst", "canon divergence", "coffee shop au", "crossover", "enemies to lovers",
  "epistolary", "fake dating", "fix-it", "fluff", "found family", "ghosts", "heist", "horror",
  "humor", "hurt/comfort", "mystery", "outsider pov", "road trip", "slow burn", "soulmates",
  "time loop", "war", "zombies",
]
