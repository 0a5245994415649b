host a
file a f one
file a f two
file a f three
job reader home a
  read f
  print [$line]
  read f
  print [$line]
  receive go
  repeat 3
    read f
    print [$line]
  end
end
job writer home a start 1s
  write f one
  append f four
  send go now
end
