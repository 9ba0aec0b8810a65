test gap_label {
  :at_least(8.512), "m/s"     => "8.51 m/s or more"
  :at_least(8.519), "m/s"     => "8.51 m/s or more"
  :at_least(0.29), "m/s"      => "0.29 m/s or more"
  :on_average(7), "knots"     => "about 7.00 knots"
  :on_average(1.004), "m/s"   => "about 1.00 m/s"
  :on_average(1.005), "m/s"   => "about 1.01 m/s"
  :on_average(999.999), "m/s" => "about 1000.00 m/s"
}
