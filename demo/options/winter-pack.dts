/dts-v1/;
/plugin/;

// This label comes from heated-seats.dts, so this overlay goes after it and may override it.
&seat_controller { levels = <5>; };

&{/body} {
  steering-wheel {
    heater { watts = <40>; controller = <&seat_controller>; };
  };
};
