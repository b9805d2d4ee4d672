// Calibrates a compass module from the readings that it gave while it was tumbled.

must only panic explicitly

import ./arithmetic
import ./directions
import ./survey
import ./coverage
import ./verdict
