test percent {
  0      => "0%"
  1      => "<1%"
  50     => "<1%"
  51     => "1%"
  149    => "1%"
  150    => "2%"
  250    => "2%"
  251    => "3%"
  9850   => "98%"
  9949   => "99%"
  9950   => ">99%"
  9999   => ">99%"
  10_000 => "100%"
}
