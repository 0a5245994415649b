host a
job j home a
  write f one
  read f
  print [$line]
  write f two
  read f
  print [$line]
end
