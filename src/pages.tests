test picture_names {
  1, none => ["atlas.ppm"]
  1, 9    => ["atlas-0.ppm"]
  2, 9    => ["atlas-0.ppm", "atlas-1.ppm"]
}
