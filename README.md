# One Gear Higher

A TCP server for a shedding card game about bicycle gears.
