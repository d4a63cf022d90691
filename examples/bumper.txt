controller
  uses left_bumper
  sends hit

class Device
  method hit
    code 70 d0 78
  method off
    code 75 81 00 78

class Bumper < Device
  method hit
    sends off
    code 00 01 e0 78
  method self_test
    code 41 cc 78

object left_bumper Bumper
  slots 100

end
