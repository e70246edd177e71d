// Fills a week's shifts from the staff's skills, availability and contracted hours.
