{
  "width": 2160,
  "height": 2160,
  "focal_length": 1250,
  "red": { "scale": 0.994, "k1": 0.21, "k2": 0.22 },
  "green": { "scale": 1.0, "k1": 0.22, "k2": 0.24 },
  "blue": { "scale": 1.014, "k1": 0.24, "k2": 0.29 }
}
