// The rules of a small pinball table. The code bytes are only placeholders.

controller
  uses table
  sends tick switch_closed:

class Object
  method describe
    sends name
    code 10 00 7c
  method reset
    code 78

class Device < Object
  method reset
    sends off
    code 70 d0 78
  method off
    code 75 81 00 78
  // Every live device has its own hit, so this one goes.
  method hit
    sends describe
    code 70 d0 78

class Bumper < Device
  method hit
    sends add_score:
    creates Spark
    code 00 01 e0 41 cc 78
  // Bumper is the only live device, so Device.reset stays just because it's called here.
  method reset
    calls Device.reset
    code 70 85 00 78

class Magnet < Device
  method hit
    sends grab
    code 70 d0 78
  method grab
    code 76 81 00 78

class Spark < Object
  method tick
    code 00 76 b1 60 78

class Lamps < Object
  method light:
    builds lamp_1 lamp_2
    code 70 10 8f 00 78
  method lamp_1
    code 76 81 00 78
  method lamp_2
    code 76 81 01 78
  method lamp_test
    sends lamp_1 lamp_2
    code 70 d0 70 d1 78

class Table < Object
  method tick
    sends light:
    uses lamps
    code 41 02 e0 78
  method switch_closed:
    sends hit
    code 00 d0 78
  method add_score:
    code 02 10 b0 62 78
  method service_menu
    sends lamp_test
    uses old_magnet
    code 41 d0 78

object old_magnet Magnet
  slots @table 0

// The last slot is the message that the table sends to its devices when a ball drains.
object table Table
  slots @left_bumper nil 0 #reset

object left_bumper Bumper
  slots @table 100

object lamps Lamps
  data 00 00

end
