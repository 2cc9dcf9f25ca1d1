# Offshore Menu Clearance

An HTTP service that traces allergens through a platform galley's recipes, and takes its menus and substitutions through approval by the head cook and the medic.
