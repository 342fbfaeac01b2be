/dts-v1/;
/plugin/;

&driver_seat { cover = "suede"; };
