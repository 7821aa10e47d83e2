claim,ruling,reason
C7,pay,the foreman saw it plowed
