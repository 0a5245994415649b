host a
host b speed 400%
job short home a
  compute 5s
end
job late home a start 4s
  compute 9s
end
recall short at 3s
recall late at 5s
recall late at 4s
stop late at 7s
