// Package gmpe was translated from FORTRAN.
package gmpe

import "math"

// Sa interpolates the spectral acceleration at period t.
func Sa(periods, sa []float64, t float64) float64 {
	var i int
	var y float64
	if t <= periods[0] {
		y = sa[0] // Peak ground acceleration.
	} else {
		// Find the first period above t.
		for i = 1; i < len(periods)-1 && !(periods[i] > t); i = i + 1 {
		}
		y = math.Log(t/periods[i-1]) / math.Log(periods[i]/periods[i-1])
		y = sa[i-1] * math.Pow(sa[i]/sa[i-1], y)
	}
	return y
}

// SiteTerm amplifies the motion for a class of soil.
func SiteTerm(class int, pga float64) (term float64) {
	switch class {
	case 1:
		fallthrough
	default:
		// Rock.
		term = 0
	case 2:
		// Stiff soil.
		term = 0.25
	case 3:
		// Soft soil is nonlinear.
		term = 0.6 - 0.2*math.Log(pga/0.1)
	}
	return
}

// Settle iterates on the strain, and may start at either half of a turn.
func Settle(strain, modulus float64, known bool) float64 {
	if known {
		goto L20
	}
L10:
	modulus = 1 / (1 + strain)
L20:
	strain = strain * modulus
	if strain > 0.01 {
		goto L10
	}
	return strain
}
