// What table.txt can spare, most wanted first. The code bytes are only placeholders.

feature lamps
  stub Lamps.light: 78

// Bumper.hit still overrides Device.hit when it's a stub.
feature bumpers
  stub Bumper.hit 78

feature ball_reset
  stub Bumper.reset 78
  stub Object.reset 78

feature service
  stub Table.service_menu 78

end
