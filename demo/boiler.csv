tile,            sensor,         unit, trips, limit, recovery, delay, stale
Feed flow low,   feed_flow,      t/h,  below, 4,     6,        3s,    5s
Feed press low,  feed_pressure,  bar,  below, 11,    12,       0s,    5s
Pump bearing,    bearing_temp,   °C,   above, 85,    75,       1s,    5s
Feed tank low,   tank_level,     %,    below, 20,    30,       5s,    5s
Drum level low,  drum_level,     %,    below, 30,    40,       1s,    5s
Drum level high, drum_level,     %,    above, 80,    70,       1s,    5s
Steam press low, steam_pressure, bar,  below, 8,     9,        2s,    5s
Steam press hi,  steam_pressure, bar,  above, 12,    11,       0s,    5s
Flame out,       flame,          ,     below, 1,     1,        0s,    5s
Gas valve shut,  gas_valve,      ,     below, 1,     1,        0s,    5s
Flue O2 high,    flue_oxygen,    %,    above, 8,     6,        2s,    5s
Flue temp low,   flue_temp,      °C,   below, 140,   160,      2s,    5s
