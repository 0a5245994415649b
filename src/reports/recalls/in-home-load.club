host a
host b speed 400%
job mine home a
  compute 6s
end
job other home a memory 10MB
  compute 6s
end
recall mine at 0s
