host a
host b speed 10%
job x home a
  compute 751ms
  print ready
  append log x
end
job y home a start 751ms
  compute 2ms
  append log y
end
