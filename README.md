# Departing Employee Handover

An HTTP service that finds successors for everything a departing employee owns, and grants final
clearance once each handover has been accepted.
