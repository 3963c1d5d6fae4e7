#include "lens.h"

#define GUESSES 3

static double magnification(const struct lens_curve *curve, double panel_radius) {
  double r = panel_radius / curve->focal_length;
  double r2 = r * r;
  return curve->scale * (1.0 + r2 * (curve->k1 + r2 * (curve->k2 + r2 * curve->k3)));
}

double lens_forward(const struct lens_curve *curve, double panel_radius) {
  return panel_radius * magnification(curve, panel_radius);
}

double lens_inverse(const struct lens_curve *curve, double view_radius) {
  /* Each guess supposes that the lens magnifies as much as it did at the radius before. */
  double radius = view_radius;
  int guess;
  for (guess = 0; guess < GUESSES; guess++) {
    radius = view_radius / magnification(curve, radius);
  }
  return radius;
}
