// The lab files that the tests of several features share.

pub const slow_swap = """
  class-in 10m
  speed 100M
  host a 4G
  host b 4G
  machine x 4G a -> b
  machine y 4G b -> a
  """

pub const two_teams = """
  class-in 10m
  speed 100M
  host a 2G
  host b 4G
  host c 2G
  machine x 2G a -> b in-use
  machine z 2G c -> b in-use
  machine s 4G b spare
  team red x
  team blue z
  """

pub const tangle = """
  class-in 30m
  speed 100M
  host a 8G
  host b 8G
  host c 8G
  host d 8G
  machine m0 6G a -> c in-use
  machine m1 1G a -> d in-use
  machine m2 1G a in-use
  machine m3 5G b -> d in-use
  machine m4 2G b -> d
  machine m5 1G b -> c
  machine m6 4G c -> a
  machine m7 3G c -> a in-use
  machine m8 1G c
  machine m9 4G d -> b in-use
  machine m10 4G d -> b in-use
  """

pub const ring = """
  speed 100M
  class-in 2m
  host a 4G
  host b 4G
  host c 4G
  host d 4G
  machine p 4G a -> b
  machine q 4G b -> c
  machine r 4G c -> d
  machine s 4G d -> a
  """
