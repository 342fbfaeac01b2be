/dts-v1/;
/plugin/;

&comfort_bus {
  seat_controller: seat-controller@21 { levels = <3>; supply = <&battery>; };
};

&driver_seat {
  cover = "leather";
  heater { watts = <60>; controller = <&seat_controller>; };
};

&passenger_seat {
  cover = "leather";
  heater { watts = <60>; controller = <&seat_controller>; };
};
