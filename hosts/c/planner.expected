Request          Rank  Asked   Gets
peat dikes          1   1800   1800
nature reserve      1    700    700
waterworks          2   1100   1100
orchards            3    500    200
dairy farms         4   2000   1200
bulb fields         4   1000    600

Link                Capacity   Flow
river inlet             7000   5000
polder sluice           4000   3000
ridge pump               900    900
lake canal              1500      0

300 short for the orchards:
  the ridge pump is full

800 short for the dairy farms:
  the river has no more to give
  the lake has no more to give

400 short for the bulb fields:
  the river has no more to give
  the lake has no more to give
