stet 55 sha384:26ddffcae810c9e652173bd82c143449b901fbec22662ef3d37be99e9c436ea6b13803723d2f2c6d0cbd96cded67af8a

// All that this program may access. If its code needs more, stet check says what to add.
limits src/main.stet
  may read $--robot, /dev/stdout
  may edit $--save
  may run nothing

  // The detective can't see the wiring, and all of its experiments go through the lab.
  only src/main may use src/robot.stet, src/robot_file.stet, src/registers.Bus.implement
  only src/probe, src/registers, src/replay may use src/registers.Bus except src/registers.Bus.implement
  only src/probe, src/replay may use src/registers.send, src/registers.read_all
  only src/main may use src/replay.stet, src/save.stet
  only src/main, src/save may use files.read
  only src/save may use files except files.read
  only src/lab may use src/probe.Probe.attach, src/probe.Probe.reset, src/probe.Probe.poke, src/probe.Probe.look
  only src/lab may use src/notebook.Notebook.new, src/notebook.Notebook.record
  only src/detective may use src/lab.Lab.open
