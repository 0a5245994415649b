# It does 1.006s of its work before it leaves, 7.936s on b, and the other 11.058s at home.
host a
host b speed 400%
job j home a
  compute 20s
end
recall j at 3s
