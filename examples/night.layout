# From night.h
MAX_STAGES = 480
MAX_TEMPS = 4

Night = {
  stages: list(u9) up to MAX_STAGES of u2
  temps: list(u3) up to MAX_TEMPS of i11
}
