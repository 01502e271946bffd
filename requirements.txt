# files: python/hotel_survey.py
