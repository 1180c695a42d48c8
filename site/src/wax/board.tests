expect onto_board(Point(500, -900)).distance_to(Point(500, 196)) < 0.001
expect onto_board(Point(300, 700)) == Point(300, 700)
