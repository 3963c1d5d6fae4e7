{
  "width": 2160,
  "height": 2160,
  "focal_length": 950,
  "red": { "scale": 0.994, "k1": 0.33, "k2": 0.05, "k3": -0.2 },
  "green": { "scale": 1.0, "k1": 0.34, "k2": 0.05, "k3": -0.22 },
  "blue": { "scale": 1.014, "k1": 0.36, "k2": 0.05, "k3": -0.26 }
}
