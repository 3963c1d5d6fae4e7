/* The original lens correction. Every radius is in pixels from the lens's center. */
#ifndef LENS_H
#define LENS_H

/* How the lens bends one color. */
struct lens_curve {
  double focal_length; /* in pixels */
  double scale;        /* the magnification at the center */
  double k1, k2, k3;
};

/* Returns the radius at which the eye sees a pixel that is lit at panel_radius. */
double lens_forward(const struct lens_curve *curve, double panel_radius);

/* Estimates where to light a pixel so that the eye sees it at view_radius. It returns its third
   guess, however good that is, and knows nothing of folds. */
double lens_inverse(const struct lens_curve *curve, double view_radius);

#endif
