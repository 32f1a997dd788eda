Request          Rank  Asked   Gets
peat dikes          1   1800   1800
nature reserve      1    700    700
waterworks          2   1100   1100
orchards            3    500    200
dairy farms         4   2000    900
bulb fields         4   1000    450

Source   Inflow  Gives From reserve Holds back
river      5000   5000            0          0
lake        600    150            0        450

Link                Capacity   Flow Pumped
river inlet             7000   5000     no
polder sluice           4000   2700     no
ridge pump               900    900    yes
lake canal              1500    300     no

300 short for the orchards:
  the ridge pump is full

1100 short for the dairy farms:
  the river has no more to give
  the lake holds water in reserve

550 short for the bulb fields:
  the river has no more to give
  the lake holds water in reserve
