stet 55 sha384:26ddffcae810c9e652173bd82c143449b901fbec22662ef3d37be99e9c436ea6b13803723d2f2c6d0cbd96cded67af8a

// All that this program may access. The index is beside the source by default, and no narrower line
// covers a name beside an argument. A device other than /dev/null or a terminal has to be named,
// even if it's the output, and naming all of /dev would deny /dev/fd/N and so `-o >(command)`.
limits src/main.stet
  may read anything
  may edit $--cache, $--output, /dev/zero, /dev/full
