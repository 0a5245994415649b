host a
job j home a
  repeat 3
    compute 8760h
    print year $round
  end
end
