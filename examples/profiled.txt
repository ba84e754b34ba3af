# What libz's imports bind to depends on the program that loads it.

library libc
  exports malloc free memcpy

library libprof
  needs libc
  exports malloc
  imports memcpy

library libtab
  exports crc_table

library libz
  needs libc
  exports inflate
  imports malloc memcpy crc_table

library libidle
  needs libz
  imports nowhere

program viewer
  needs libz
  imports inflate malloc

program trace
  needs libprof libz libtab
  imports malloc

program zip
  needs libz
  imports inflate zip_open

program bench
  needs libz libprof
  imports malloc

program late
  needs libc libz libprof libtab

program unzip
  needs libz
  imports zip_open
