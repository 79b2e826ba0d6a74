{
  "gravity": [0, -9.81, 0],
  "strands": [
    {
      "name": "fringe",
      "points": [[0, 0.08, 0.05], [0, 0.09, 0.07], [0.005, 0.085, 0.09], [0.01, 0.065, 0.1]],
      "mass": 4.3e-7,
      "stiffness": 8e-9
    },
    {
      "name": "quiff",
      "points": [[0, 0.09, 0.03], [0, 0.13, 0.04], [0, 0.16, 0.07], [0.01, 0.17, 0.11]],
      "mass": 8.2e-7,
      "stiffness": 8e-9,
      "max_stiffness": 4e-8
    },
    {
      "name": "spike",
      "points": [[0, 0.1, 0], [0, 0.17, 0], [0, 0.24, 0], [0, 0.31, 0]],
      "point_masses": [2.3e-7, 4.6e-7, 4.6e-7, 2.3e-7],
      "stiffness": 8e-9,
      "max_stiffness": 4e-8
    }
  ]
}
