test "a wave's samples are its cosine or sine, to eleven places" (hertz: Hertz) {
  cosine = sample_wave(hertz, :cosine)
  sine = sample_wave(hertz, :sine)
  for at in 0..80 {
    angle = tau * F64(hertz) * (F64(at) - 39.5) / 8000.0
    expect (F64(cosine[at]) / 1e11 - angle.cos()).abs() < 0.51e-11
    expect (F64(sine[at]) / 1e11 - angle.sin()).abs() < 0.51e-11
  }
}
