part of room
