host a
host b
file a f one
file a f two
job reader home a
  read f
  print [$line]
  compute 100ms
  append f three
  write g other
  read f
  print [$line]
  read f
  print [$line]
end
job neighbor home b start 50ms
  write f elsewhere
end
job late home a start 50ms
  write f never
end
stop late at 50ms
