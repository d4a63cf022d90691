dropped Object.describe (0): no live code asks for #describe
kept Object.reset (1 -> 0): @table holds #reset, and @table is an instance of Table, which inherits it
kept Device.reset (2 -> 1): Bumper.reset calls Device.reset
kept Device.off (3 -> 2): Device.reset sends #off, and @left_bumper is an instance of Bumper, which inherits it
dropped Device.hit (4): it's overridden for every live receiver
kept Bumper.hit (5 -> 3): Table.switch_closed: sends #hit, and @left_bumper is an instance of Bumper
kept Bumper.reset (6 -> 4): @table holds #reset, and @left_bumper is an instance of Bumper
dropped Magnet.hit (7): no live object is of class Magnet or a subclass
dropped Magnet.grab (8): no live code asks for #grab, and no live object is of class Magnet or a subclass
kept Spark.tick (9 -> 5): the controller sends #tick, and Bumper.hit creates Spark
kept Lamps.light: (10 -> 6): Table.tick sends #light:, and @lamps is an instance of Lamps
kept Lamps.lamp_1 (11 -> 7): Lamps.light: may build #lamp_1, and @lamps is an instance of Lamps
kept Lamps.lamp_2 (12 -> 8): Lamps.light: may build #lamp_2, and @lamps is an instance of Lamps
dropped Lamps.lamp_test (13): no live code asks for #lamp_test
kept Table.tick (14 -> 9): the controller sends #tick, and @table is an instance of Table
kept Table.switch_closed: (15 -> 10): the controller sends #switch_closed:, and @table is an instance of Table
kept Table.add_score: (16 -> 11): Bumper.hit sends #add_score:, and @table is an instance of Table
dropped Table.service_menu (17): no live code asks for #service_menu
methods   18 -> 12
classes   7 -> 6
objects   4 -> 3
messages  14 -> 9
bytes     350 -> 247
