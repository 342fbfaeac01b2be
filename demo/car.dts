/dts-v1/;

/ {
  model = "Estate";

  body {
    driver_seat: seat@1 { side = "left"; };
    passenger_seat: seat@2 { side = "right"; };
  };

  comfort_bus: lin@4000 { bit-rate = <19200>; };
  battery: battery { millivolts = <12000>; };
};
