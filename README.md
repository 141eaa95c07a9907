# lasercheck

Checks a laser job against a material card, and orders its outlines.
